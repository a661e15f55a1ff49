.row { align-items: end }
