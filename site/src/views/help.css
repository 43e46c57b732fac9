.help { display: grid; gap: 8px }
.row { --gap: 6px }
p { font-size: 13px }
