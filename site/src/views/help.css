.help { display: grid; gap: 12px; }
h2, p { margin: 0; outline: none; }
p { font-size: .9375rem; }
button { justify-self: end; }
