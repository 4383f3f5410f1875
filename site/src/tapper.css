.pad { width: 100%; height: 9rem; font-size: 1.5rem; touch-action: none }
