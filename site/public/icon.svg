<svg xmlns="http://www.w3.org/2000/svg" viewBox="0 0 16 16"><rect x="3" width="10" height="16" rx="1" fill="#3f63b5"/><path d="M3 3.5h10M3 12.5h10" stroke="#e8c468" stroke-width="1.5"/></svg>
