import ../rules/scores { Grade }

pub view Stars(grade: Grade) {
  <small class="stars" role="img" aria-label={grade.label}>{grade.star_row()}</small>
}
