.stretched { display: flex }
.stretched button { flex: 1 }
