.floor {
  display: flex;
  flex-direction: column;
  height: 100%;
  min-width: 0;
  background: var(--floor);
}

.drawing {
  position: relative;
  flex: 1;
  min-height: 0;
}

svg {
  width: 100%;
  height: 100%;
  overflow: visible;
  user-select: none;
}
