.joining { display: flex; flex-wrap: wrap; align-items: center; gap: 0.4rem }
.person { margin-right: auto; font-weight: 600 }
