.segmented { display: flex; width: 100% }
.segmented > button { flex: 1 }
.when { display: grid; grid-template-columns: 1fr 1fr; gap: 0.75rem }
.across { grid-column: 1 / -1 }
