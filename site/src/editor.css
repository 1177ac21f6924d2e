hgroup { flex: 1 1 14rem }
.remove { margin-inline-end: auto }
