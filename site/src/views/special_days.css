.drops { display: grid; grid-template-columns: repeat(auto-fill, minmax(min(14rem, 100%), 1fr)); gap: 0.4rem 1rem; align-items: start; margin: 0; padding: 0; border: 0 }
legend { margin-bottom: 0.5rem; padding: 0; font-size: 1rem; font-weight: 600 }
label { overflow-wrap: anywhere }
:checked + span .title { text-decoration: line-through }
small { display: block; color: var(--muted-foreground); font-size: 0.75rem }
