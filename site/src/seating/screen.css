.seating { height: 100%; }
.room { height: min(75dvh, 100vw + 7rem); }

.side {
  display: flex;
  flex-direction: column;
  min-height: 100%;
}
