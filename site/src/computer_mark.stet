import icons { Icon }

// This is a badge and not part of the name, so that no name that a person chooses can imitate it.
pub view ComputerMark() {
  <span class="badge computer"><Icon name={icons.bot}/>"Computer"</span>
}
