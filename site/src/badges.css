.jersey {
  display: inline-grid;
  flex: none;
  place-items: center;
  width: 1.5rem;
  height: 1.5rem;
  border-radius: 50%;
  background: var(--role);
  color: #fff;
  font-size: 0.72rem;
  font-weight: 700;
}

.tags { display: inline-flex; gap: 2px }

.tag {
  padding: 0 3px;
  border-radius: 3px;
  background: color-mix(in srgb, var(--role) 15%, transparent);
  color: light-dark(var(--role), color-mix(in srgb, var(--role) 40%, #fff));
  font-size: 0.62rem;
  font-weight: 700;
  line-height: 1.5;
  text-decoration: none;
}
