.remark { position: absolute; bottom: calc(100% + 0.4rem); width: max-content; max-width: 25cqw; margin: 0; padding: 0.25rem 0.7rem; border-radius: 0.9rem; background: var(--paper); color: var(--lead); box-shadow: 0 3px 12px #000a; font-style: italic; line-height: 1.2; animation: speak 0.5s }
.from-1 { left: 25%; border-bottom-left-radius: 0 }
.from-2 { left: calc(100% + 0.4rem); bottom: 30%; border-bottom-left-radius: 0 }
.from-3 { right: 25%; border-bottom-right-radius: 0 }

@keyframes speak { from, 50% { scale: 0.7; opacity: 0 } }
