.editor { flex: 1; padding-block: .5rem }

/* A list keeps its small print to one line, which would cut a refusal short. */
.editor :global(.field-error) { white-space: normal }
