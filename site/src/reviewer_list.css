.reviewer { flex-wrap: wrap }
.who { flex: 1 1 14rem }
.who .row, .buttons { --gap: .5rem }
.buttons { flex: none }
