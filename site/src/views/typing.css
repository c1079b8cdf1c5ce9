input { width: 100% }
input::placeholder { font-style: italic; opacity: 0.8 }
