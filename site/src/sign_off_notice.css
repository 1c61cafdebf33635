.next-step { display: flex; flex-wrap: wrap; align-items: center }
.next-step p { flex: 1 1 16rem; max-width: none }
