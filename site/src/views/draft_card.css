input {
  width: 100%;
  height: 100%;
  border: 2px solid var(--ink);
  border-radius: 12px;
  outline: none;
  box-shadow: none;
  background: var(--paper-card);
  font-size: 17px;
  font-weight: 600;
  text-align: center;
}
