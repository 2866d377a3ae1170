.knob, .rail { position: absolute; touch-action: none; }

.knob { display: grid; place-items: center; width: 26px; height: 26px; margin: -13px; border-radius: 50%; cursor: ew-resize; }
.knob:hover { background: color-mix(in srgb, currentColor 16%, transparent); }
.point { cursor: move; }
.pin-start, .pin-end { color: var(--pinned); }

.knob:not(.stop)::after {
  content: "";
  box-sizing: border-box;
  width: 10px;
  height: 10px;
  border: 2px solid;
  border-radius: 50%;
  background: var(--panel);
}

.rail { height: 32px; margin-top: -10px; border-radius: 6px; cursor: ns-resize; }
.rail:hover { background: color-mix(in srgb, var(--pinned) 16%, transparent); }
