/* If you change the size of these, measure the room for them again, in ../picture/facade.css. */
.subtitles {
  position: absolute;
  inset: auto 0 0;
  z-index: 1;
  display: grid;
  justify-items: center;
  gap: 0.5rem;
  padding: 2.5rem 1rem 0.9rem;
  background: linear-gradient(transparent, #0b0a1cf0 65%);
  text-align: center;
  text-wrap: balance;
  pointer-events: none;
}

:global(.wide-shot) .subtitles { position: relative; grid-row: 3; align-self: end }

.subtitle { font: italic 1.25rem / 1.3 var(--font-heading) }

.notice {
  display: flex;
  align-items: center;
  gap: 0.5rem;
  padding: 0.35rem 1rem;
  border-radius: 1.2rem;
  background: var(--again);
  box-shadow: 0 0 1.5rem #ffa6c955;
  color: var(--night);
  font-weight: 600;
  animation: rise 0.35s ease-out;
}

@keyframes rise {
  from { opacity: 0; translate: 0 0.6rem }
}

@media (width < 50rem), (height < 36rem) {
  .subtitles { gap: 0.3rem; padding: 1.2rem 0.6rem 0.4rem; background: linear-gradient(transparent, #0b0a1cf0 1.6rem) }
  .subtitle { font-size: 0.95rem; line-height: 1.15 }
  .notice { padding: 0.2rem 0.7rem; font-size: 0.75rem; line-height: 1.2 }
}

/* On the smallest phones, a long cut and its notice would cover a singer. */
@container (width < 21rem) {
  .cut { font-size: 0.8rem }
  .notice { gap: 0.3rem; padding-inline: 0.4rem; font-size: 0.68rem }
}
