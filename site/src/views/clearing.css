p { margin-top: 8px }
footer { display: flex; justify-content: end; gap: 8px; margin-top: 16px }
