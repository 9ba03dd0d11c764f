import ../rules/shades { Shade }

// Until a sock has been dyed, only its stripes have the colour that it's going to be.
pub view Sock(shade: Shade, is_dyed: Bool = true, height: Int = 34) {
  <svg
    class="sock"
    class.undyed={not is_dyed}
    viewBox="0 0 31 43"
    height={height}
    aria-hidden="true"
    style.color={shade.color}
  >
    <path class="body" d="M14 2h13v20c1 4 0 7-3 9l-12 8c-7 4-13-5-6-10l8-6z"/>
    <path class="patches" d="M27 22c1 4 0 7-3 9-5-2-3-9 3-9zM12 39c-7 4-13-5-6-10 4 1 7 6 6 10z"/>
    <path class="stripes" d="M14.4 7h12.2M14.4 11.5h12.2"/>
  </svg>
}
