.pad { width: 100%; height: 9rem; font-size: 1.5rem; touch-action: none }
.pad[aria-disabled="true"] { opacity: 0.4 }

/* This has room for its longest message, so that the pad doesn't move under a finger. */
.row { flex-wrap: nowrap; min-height: 2lh }
.row button { flex: none }
