.standing { display: grid; gap: 0.4rem }
.links { align-items: center; column-gap: 0.4rem }
.outcome { overflow-wrap: anywhere }
