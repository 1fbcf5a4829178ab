.chain { display: grid; margin: 0; padding: 0; list-style: none }

li {
  position: relative;
  display: grid;
  grid-template-columns: 1.9rem minmax(0, 1fr);
  gap: 0.7rem;
  margin: 0;
  padding: 0.55rem 0.6rem;
  border-radius: var(--radius);
}
li:not(:last-child)::after {
  content: "";
  position: absolute;
  z-index: 1;
  inset: 2.55rem auto -0.45rem calc(1.55rem - 1px);
  width: 2px;
  background: var(--border);
}
p { margin: 0; font-size: 0.93em }
small { display: block; font-size: 0.82em; color: var(--muted-foreground) }

.marker {
  display: grid;
  place-items: center;
  width: 1.9rem;
  height: 1.9rem;
  border: 2px solid var(--border);
  border-radius: 50%;
  background: var(--card);
  color: var(--muted-foreground);
  font-size: 0.85rem;
  font-weight: 600;
}

.speaking { background: var(--selected) }
.speaking .marker {
  border-color: var(--primary);
  background: var(--primary);
  color: var(--primary-foreground);
}
.speaking p { color: var(--primary-text); font-weight: 600 }

.passed .marker { border: 2px dashed var(--warning); color: var(--warning) }
.passed p { color: var(--warning) }

.nobody { background: var(--destructive-soft) }
.nobody .marker { border-color: var(--destructive); color: var(--destructive) }
