.wristband { display: grid; gap: 0.7rem; }
.segmented { display: flex; width: 100%; }
.segmented button { flex: auto; }

.bands {
  display: flex;
  flex-wrap: wrap;
  align-items: start;
  justify-content: center;
  gap: 4mm;
}

.legend {
  display: flex;
  flex-wrap: wrap;
  gap: 0 0.8rem;
  font-size: 0.75rem;
}

.legend :global(svg) { display: inline; }

/* A band is paper, so its colors are the same in dark mode. */
.band {
  display: flex;
  flex: none;
  flex-direction: column;
  overflow: hidden;
  border: 0.25mm dashed #666;
  border-radius: 3mm;
  background: #fff;
  color: #000;
  font-size: 9pt;
  line-height: 1.15;
  break-inside: avoid;
  print-color-adjust: exact;
}

.title {
  display: grid;
  gap: 0.5mm;
  padding: 2mm 1mm;
  contain: inline-size;
  background: #1d6b52;
  color: #fff;
  font-size: 7.5pt;
  text-align: center;
}

.title span { max-height: 2lh; overflow: hidden; overflow-wrap: anywhere; }
.title b { font-size: 14pt; }

.times { display: flex; }

ol {
  min-width: 30mm;
  margin: 0;
  padding: 0;
  list-style: none;
}

ol + ol { border-inline-start: 0.25mm solid #666; }

li {
  display: flex;
  align-items: center;
  gap: 0.7mm;
  height: 5.4mm;
  margin: 0;
  padding-inline: 1.3mm;
}

li:nth-child(even) { background: #efede6; }
li.last { background: #ffe27a; }
li > :first-child { min-width: 2ch; }
li b { margin-inline-start: auto; font-size: 11pt; }

/* Only a name is ever cut short. It takes no part in the band's width, which the times decide. */
.stages { min-width: 60mm; white-space: nowrap; }
.stages li { display: grid; align-content: center; gap: 0.5mm; height: 12mm; }
.stages li > div { display: flex; align-items: center; gap: 1.5mm; }
.details { font-size: 8pt; }
.time-of-day { margin-inline-start: auto; font-weight: 700; }

.place {
  flex: 1;
  contain: inline-size;
  overflow: hidden;
  font-weight: 700;
  line-height: 1.4;
  text-overflow: ellipsis;
}

.signs, .signs span { display: flex; align-items: center; font-size: 7pt; }
.signs :global(svg) { width: 2.6mm; height: 2.6mm; fill: currentColor; }
.up { color: #c4460f; }
.down { color: #0c6b52; }
.water { color: #1672c4; }
.pin { color: #6d3fd1; }

.tab {
  flex: 1 0 12mm;
  background: repeating-linear-gradient(135deg, #fff 0 1.6mm, #ddd 1.6mm 1.9mm);
}

@media print {
  h2, .choice { display: none; }
  .wristband { padding: 0; border: none; }
  .bands { justify-content: start; }

  /* The end tab grows, so that even a short race's band goes round a wrist. */
  .band { min-height: 210mm; }
}
