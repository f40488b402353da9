.presets { display: grid; grid-template-columns: repeat(3, 1fr); gap: 5px; margin-bottom: 2px }
.presets [aria-pressed=true] { background: var(--primary); color: var(--primary-foreground) }

.reach {
  position: absolute;
  top: 46px;
  left: 10px;
  display: flex;
  flex-wrap: wrap;
  gap: 4px 10px;
  align-items: center;
  margin: 0 10px 0 0;
  padding: 6px 8px 6px 12px;
  border-radius: var(--radius);
  background: #fff1c9;
  color: #5c4100;
  box-shadow: 0 1px 4px #0003;
}

@media (width < 640px) {
  .reach { top: auto; bottom: 4px; left: 4px; margin-right: 4px; padding: 3px 4px 3px 8px; font-size: 12px }
}
