.band { position: absolute; top: 34px; bottom: 0; border-radius: 6px; background: color-mix(in srgb, var(--cold) 14%, transparent); }

.handle {
  position: absolute; z-index: 2; inset: auto 0 0;
  display: flex; flex-wrap: wrap; place-content: start center; gap: 2px;
  height: 84px; padding-top: 6px; overflow: hidden;
  border: 1.5px solid var(--cold); border-radius: 6px; color: var(--cold);
  cursor: grab; pointer-events: auto; touch-action: none;
}
.handle:active { cursor: grabbing; }
