.reviewer { flex-wrap: wrap; align-items: center; gap: .5rem .75rem; padding-block: .625rem }
.who { flex: 1 1 14rem }
.who .row, .buttons { --gap: .5rem }
.buttons { flex: none; margin-inline-start: auto }
.who small { white-space: normal }
