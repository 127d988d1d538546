.jersey {
  display: inline-grid;
  flex: none;
  place-items: center;
  width: 1.5rem;
  height: 1.5rem;
  border-radius: 50%;
  background: var(--role);
  color: #fff;
  font-size: 0.72rem;
  font-weight: 700;
}

.tags { display: inline-flex; gap: 2px }

.tag {
  padding: 0 3px;
  border-radius: 3px;
  background: color-mix(in srgb, var(--role) 15%, transparent);
  color: light-dark(var(--role), color-mix(in srgb, var(--role) 40%, #fff));
  font-size: 0.62rem;
  font-weight: 700;
  line-height: 1.5;
  text-decoration: none;
}

.named { display: inline-flex; align-items: center; gap: 0.35rem; min-width: 0; max-width: 100% }
.named span:last-child { overflow: hidden; text-overflow: ellipsis; white-space: nowrap }
