.question { display: grid; margin: 0; padding: 0.4rem 0.6rem }
.question span { color: var(--muted-foreground); font-size: 0.8rem }
.question strong { color: var(--caution); font-size: 0.8rem; white-space: normal }
.answer { display: flex; flex: 1; align-items: center; gap: 0.5rem }
.answer b { font-weight: 500; white-space: nowrap }
.answer small { max-width: 14rem; margin-left: auto; padding-left: 1rem; color: var(--good); text-align: right; white-space: normal }
.answer .caution { color: var(--caution) }
