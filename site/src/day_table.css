.left-out { color: var(--soft-ink); font-style: italic }
