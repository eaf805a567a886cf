.total { display: grid; gap: 0.25rem; padding: 0.9rem 1.1rem; border-radius: var(--radius); background: var(--deep); color: #fff }
h2, dl { color: #c5ddd6 }
output { font: 600 2.2rem/1.15 var(--font-heading); overflow-wrap: anywhere }
dl { display: grid; gap: 0; margin: 0; font-size: 0.85rem }
dl div { display: flex; justify-content: space-between }
dt, dd { margin: 0; color: inherit; font: inherit }
