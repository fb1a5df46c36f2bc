.wording { font-family: var(--font-call); overflow-wrap: anywhere; white-space: pre-wrap }
