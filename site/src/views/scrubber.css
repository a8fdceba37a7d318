.scrubber { position: absolute; inset: 0; cursor: zoom-in; user-select: none }
.scrubber:active { cursor: ns-resize }

.hovered { position: absolute; inset-inline: 0; outline: 1px solid #fff; pointer-events: none }

.hovered span {
  position: absolute;
  bottom: calc(100% + 6px);
  left: 0.5rem;
  z-index: 4;
  padding: 0.15rem 0.55rem;
  border: 1px solid var(--rule);
  border-radius: 6px;
  background: var(--popover);
  font-size: 0.8rem;
  white-space: nowrap;
}
