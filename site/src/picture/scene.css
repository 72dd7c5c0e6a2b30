.scene {
  display: block;
  width: 100%;
  user-select: none;

  --sky-top: #7fbcd6;
  --sky-low: #f3efd9;
  --cloud: #fffdf4;
  --land: #5b7f8c;
  --sea: #21708c;
  --stone: #c4b193;
  --ghost: #14232b88;
}
