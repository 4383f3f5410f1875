.round {
  width: 17cqw;
  height: 17cqw;
  padding: 0;
  border-radius: 50%;
  box-shadow: 0 0 3rem #f5c04a40;
}

.round :global(svg) { width: 38%; height: 38%; fill: currentColor }
