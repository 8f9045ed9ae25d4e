.lane { display: grid; grid-template-columns: var(--label-width) 1fr; }

.name {
  position: sticky;
  left: 0;
  z-index: 3;
  overflow: hidden;
  display: grid;
  gap: 0;
  align-content: center;
  justify-content: start;
  padding: 0 0 0 2.3rem;
  border-radius: 0;
  background: radial-gradient(5.5px 7.5px at 1.4rem 50%, var(--tint) 90%, transparent) var(--well);
  color: var(--tint);
  font-weight: 600;
  line-height: 1.15;
  text-align: left;
}
.name small { color: var(--muted-foreground); font-weight: 400; }

/* There's a faint line for each of the 32 ticks, and a brighter one for each beat. */
.track {
  position: relative;
  border-top: 1px solid var(--line);
  background:
    linear-gradient(90deg, transparent 12.5%, #ffffff2e 0 calc(12.5% + 1px), transparent 0) 0 0 / 12.5% 100%,
    linear-gradient(90deg, transparent 50%, #ffffff0f 0 calc(50% + 1px), transparent 0) 0 0 / 3.125% 100%;
}
.track > * { position: absolute; }
.track > span { pointer-events: none; }

.drop { position: absolute; top: 0; translate: -50%; border: 5px solid transparent; border-top: 7px solid var(--tint); }

.note {
  display: grid;
  place-content: center;
  width: 3%;
  height: 1.25rem;
  min-height: 0;
  padding: 0;
  translate: -50%;
  border: 1.5px solid var(--tint);
  border-radius: 1rem;
  background: var(--tint);
  color: var(--well);
  font-size: 0.75rem;
  font-weight: 700;
  transition: box-shadow 0.4s, scale 0.4s;
}
.hollow { background: var(--well); color: var(--tint); }
.sounding { box-shadow: 0 0 14px 2px var(--tint); scale: 1.12; transition: none; }

/* In a crowded lane, fading every glow would take time that the sound needs. */
.track:has(> button:nth-of-type(33)) .note { transition: none; }

button.note { z-index: 1; cursor: ew-resize; touch-action: none; }
.leaving { opacity: 0.3; }
.coming { z-index: 1; border: 1.5px dashed var(--cream); background: var(--well); color: var(--cream); }
.coming.refused { --cream: var(--alarm); }
button.moving { z-index: 2; --tint: var(--cream); }
button.refused { --tint: var(--alarm); }

.opening { inset-block: 2px; width: 2.95%; translate: -50%; border-radius: 5px; background: var(--tint); opacity: 0.17; }
