.logbook { overflow-wrap: anywhere }
.logbook { list-style: none; padding: 0; margin-inline-start: 0.25rem; border-inline-start: 1px solid var(--border) }
.logbook li { position: relative; display: grid; margin: 0; padding-block: 0.3rem; padding-inline-start: 1rem }

.logbook li::before {
  content: "";
  position: absolute;
  inset-inline-start: -4px;
  top: 0.8rem;
  width: 7px;
  height: 7px;
  border-radius: 50%;
  background: var(--primary);
}
