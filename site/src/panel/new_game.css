.row { flex-wrap: nowrap; align-items: end }
label { flex: 1; min-width: 0 }
input { width: 100% }
