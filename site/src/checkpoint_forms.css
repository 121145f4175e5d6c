.editor { flex: 1; padding-block: .5rem }
