.stack, .row { --gap: 0.4rem 0.75rem }
.row { align-items: end }
label { flex: 1 1 18rem }
