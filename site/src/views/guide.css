.rules { display: grid; grid-template-columns: repeat(auto-fit, minmax(14rem, 1fr)); gap: 1rem 2rem }
h3 { margin: 0 0 0.4rem; padding-bottom: 0.3rem; border-bottom: 1px solid var(--border); font-size: 1.15rem }
p { margin: 0; color: var(--muted-foreground) }
