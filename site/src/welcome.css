.welcome {
  display: grid;
  gap: 2rem;
  align-content: center;
  align-items: center;
  max-width: 64rem;
  min-height: 100dvh;
  margin-inline: auto;
  padding: 1rem;
}
@media (width >= 56rem) {
  .welcome { grid-template-columns: minmax(0, 1fr) 22rem }
}

ol { display: grid; grid-template-columns: repeat(3, 1fr); margin-block: 1.5rem; padding: 0; list-style: none }
li { display: grid; gap: 0.25rem; margin: 0 }
li > :not(.town) { justify-self: center }
.town { position: relative; margin-bottom: 0.75rem; padding-bottom: 0.9rem; border-bottom: 4px dashed #fffb }
.town::after {
  content: "";
  position: absolute;
  bottom: -12px;
  inset-inline-start: 0;
  width: 20px;
  height: 20px;
  border: 5px solid white;
  border-radius: 50%;
  background: var(--paint);
}
.people { display: flex; font-size: 1.2rem }
.each { color: #fcd34d; font-size: 1.25rem }
