.notice { max-width: 48rem; margin-inline: auto }

.notice:has(p) {
  display: flex;
  align-items: center;
  gap: 0.5rem;
  min-height: calc(var(--notice-room) - 0.5rem);
  margin-top: 0.5rem;
  padding-inline: 0.9rem 0.25rem;
  border: 1px solid var(--brass);
  border-radius: var(--radius);
  background: #061a1999;
}

.notice p { flex: 1; margin: 0; line-height: 1.25 }
.notice span { white-space: nowrap }
.notice button { flex: none; color: var(--cream) }
.notice button:not(:hover) { background: none }

@media (width < 44rem) {
  .notice p { font-size: 0.8rem }
}
