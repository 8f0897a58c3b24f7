/* It's always in view, and neither moves the pad under her hand nor takes a press from it. */
div { position: fixed; top: 0.25rem; right: 0.25rem; z-index: 10; pointer-events: none }
.unsaved { font-size: 0.75rem; box-shadow: 0 0 0 1px currentColor; background: var(--paper) }
