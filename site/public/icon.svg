<svg xmlns="http://www.w3.org/2000/svg" viewBox="0 0 32 32"><rect width="32" height="32" rx="7" fill="#141a24"/><path d="M9 22v-7a7 7 0 0 1 14 0v7z" fill="#ffb21e"/><rect x="6" y="23" width="20" height="4" rx="1" fill="#8494ab"/></svg>
