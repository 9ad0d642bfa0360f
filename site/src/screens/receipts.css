.finding { overflow-wrap: anywhere }
