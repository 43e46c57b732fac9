.help { display: grid; gap: 8px }
p { font-size: 13px }
