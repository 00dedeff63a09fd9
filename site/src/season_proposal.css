header { scroll-margin-block: var(--look-bars) }
