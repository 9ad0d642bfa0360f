.test-result { overflow-wrap: anywhere }
