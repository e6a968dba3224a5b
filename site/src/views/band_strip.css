.band-hem { --band: var(--ground) }
.band-border { --band: var(--weft) }
.band-terry { --band: var(--pile) }
.strip svg { display: block; width: 100%; height: 40px }
.strip rect { fill: var(--band) }
.strip ol {
  display: flex;
  flex-wrap: wrap;
  gap: 8px 24px;
  margin: 10px 0 0;
  padding: 0;
  list-style: none;
}
.strip li {
  display: grid;
  margin: 0;
  padding-inline-start: 8px;
  border-inline-start: 4px solid var(--band);
  font-variant-numeric: tabular-nums;
}
.strip li.band-terry { margin-inline: auto }
.strip small { color: var(--muted-foreground); font-size: .75rem }

@media (width < 760px) {
  .strip ol { flex-direction: column }
  .strip li.band-terry { margin-inline: 0 }
}
