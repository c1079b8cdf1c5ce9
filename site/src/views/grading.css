.entry { display: flex; align-items: baseline; justify-content: end; white-space: nowrap }
.entry.panel { flex-direction: column; align-items: end }
small { min-width: 2.3rem; color: var(--muted-foreground); font-size: 0.76rem }
small:empty { display: none }
.flagged small { color: inherit }
p { max-width: none; margin-block: 0.8rem }
.buyers { display: block; color: var(--primary-text) }
