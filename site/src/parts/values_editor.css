input { width: 100%; min-width: 9rem }
