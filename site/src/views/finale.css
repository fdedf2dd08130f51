hgroup { text-align: center }
hgroup p { margin: 0; color: #8a5b00; font-size: 13px; font-weight: 700; letter-spacing: 0.07em; text-transform: uppercase }
.panel-body hgroup h2 { margin: 2px 0 0; font-size: 30px }

.best { display: flex; align-items: center; gap: 12px; padding: 8px 14px; border-radius: 6px; background: #f7e7b4 }
.best :global(.portrait) { width: 70px; height: 64px }
