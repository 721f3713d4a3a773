input { width: 100% }
