.all-emails { padding: 16px 20px }
.why { display: block; padding-block: 4px; white-space: normal; color: var(--muted-foreground) }
.bates { white-space: nowrap }
