.person { padding-block: 0.4rem }
.person .muted { font-weight: 400 }
