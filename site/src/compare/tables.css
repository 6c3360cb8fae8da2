mark { margin-inline: -0.35rem; padding: 0.15rem 0.35rem; border-radius: 0.4rem; background: var(--success-soft); color: var(--success); font-weight: 650 }
