.gossip { margin: 0; font: italic 1rem var(--font-heading) }
.gossip:empty { position: absolute }
