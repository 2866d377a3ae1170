.knob, .rail { position: absolute; touch-action: none; }

.knob {
  display: grid;
  place-items: center;
  width: 26px;
  height: 26px;
  margin: -13px;
  border-radius: 50%;
  cursor: ew-resize;
}

.knob:hover { background: color-mix(in srgb, currentColor 16%, transparent); }
.point { cursor: move; }
.pin-start, .pin-end { color: var(--pinned); }

/* A pin's ends are grabbed from outside it, so that even a short pin's pace can be dragged. */
.pin-start { clip-path: inset(0 8px 0 0); }
.pin-end { clip-path: inset(0 0 0 8px); }

.knob:not(.stop)::after {
  content: "";
  box-sizing: border-box;
  width: 10px;
  height: 10px;
  border: 2px solid;
  border-radius: 50%;
  background: var(--panel);
}

.rail {
  container-type: inline-size;
  height: 32px;
  margin-top: -10px;
  border-radius: 6px;
  cursor: ns-resize;
}

.rail::after {
  content: "";
  display: block;
  width: min(18px, 50%);
  height: 7px;
  margin: 6.5px auto;
  border: 1.5px solid var(--foreground);
  border-radius: 4px;
  background: var(--panel);
}

@container (width < 30px) {
  .rail::after { display: none; }
}

.rail:hover { background: color-mix(in srgb, var(--pinned) 16%, transparent); }
