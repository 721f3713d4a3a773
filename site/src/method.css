.method { margin-top: 1rem; padding-top: 1.25rem; border-top: 1px solid var(--border); font-size: 0.925rem }
.method > p { color: var(--muted-foreground) }
.method p, .method details { max-width: 44rem }
