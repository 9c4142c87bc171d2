p { margin: 0 }
.day { max-width: 12rem }
