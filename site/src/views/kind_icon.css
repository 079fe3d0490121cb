.kind-icon {
  --tint: #8b66f0;
  display: inline-grid;
  flex: none;
  place-items: center;
  width: 2rem;
  height: 2rem;
  border-radius: 50%;
  background: color-mix(in srgb, var(--tint) 22%, var(--card));
  color: color-mix(in srgb, var(--tint) 65%, var(--foreground));
  font-size: 1rem;
}

[data-kind=mix], [data-kind=top_up], [data-kind=level], [data-kind=pour] { --tint: #1ea5e0 }
[data-kind=temperature] { --tint: #f08a24 }
[data-kind=scrape], [data-kind=redissolve] { --tint: #1fb583 }
[data-kind=breakage], [data-kind=spill], [data-kind=spill_powder] { --tint: #f0567a }
[data-kind=finish] { background: var(--primary); color: var(--primary-foreground) }
