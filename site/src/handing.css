.roomy { width: 40rem }
.choices label { align-items: start; overflow-wrap: anywhere }
.choices small { display: block; color: var(--muted-foreground); font-weight: 400 }
